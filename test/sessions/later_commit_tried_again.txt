Committed 10 steps.
> delete vlan[10]
> set port[1]/vlan 20
> delete port[2]/tagged[10]
> set vlan[20]
> plan
1. create vlan[20]
2. change port[1]/vlan from 10 to 20
3. delete port[2]/tagged[10]
4. unset vlan[10]/name, which was staff
5. delete vlan[10]
> trial 60
Committed 5 steps.
This is a trial. The switch goes back unless it's confirmed within 60 seconds.
> set system/hostname depot
> set vlan[30]
> plan
1. change system/hostname from annex to depot
2. create vlan[30]
> refuse 2
> refuse 3
> commit
Step 2 (create vlan[30]) failed with code 5. Everything is back as it was, except:
  Step 1 (change system/hostname from annex to depot) is still in effect: its undo was refused with code 5.
> plan
1. create vlan[30]
> commit
Committed 1 step.
This commit stays, whatever becomes of the trial.
> refuse 6
> restart
Going back because the daemon restarted. Everything is back as it was.
The later commit was kept.
> show
system/hostname depot
vlan[10]
vlan[10]/name staff
vlan[30]
port[1]
port[1]/enabled true
port[1]/mode access
port[1]/vlan 10
port[2]
port[2]/mode trunk
port[2]/tagged[10]
(exit 1)
