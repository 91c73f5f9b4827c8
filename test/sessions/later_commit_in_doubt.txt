Committed 10 steps.
> set vlan[7]
> plan
1. create vlan[7]
> trial 60
Committed 1 step.
This is a trial. The switch goes back unless it's confirmed within 60 seconds.
> set system/hostname depot
> plan
1. change system/hostname from annex to depot
> timeout 1
> refuse 2
> commit
Step 1 (change system/hostname from annex to depot) failed with code 110. Everything is back as it was, except:
  Step 1 (change system/hostname from annex to depot) may or may not be in effect: its undo failed with code 5.
> plan
There's nothing to change.
> commit
Committed 0 steps.
This commit stays, whatever becomes of the trial.
> restart
Going back because the daemon restarted. Everything is back as it was.
The later commit was kept.
> show
system/hostname depot
vlan[10]
vlan[10]/name staff
port[1]
port[1]/enabled true
port[1]/mode access
port[1]/vlan 10
port[2]
port[2]/mode trunk
port[2]/tagged[10]
(exit 1)
