Committed 10 steps.
> set vlan[7]
> plan
1. create vlan[7]
> trial 60
Committed 1 step.
This is a trial. The switch goes back unless it's confirmed within 60 seconds.
> set port[1]/enabled false
> plan
1. change port[1]/enabled from true to false
> trial 60
Nothing was done, because a trial is open.
> commit
Committed 1 step.
This commit stays, whatever becomes of the trial.
> wait 60
Going back because the time ran out. Everything is back as it was.
The later commit was kept.
> show
system/hostname annex
vlan[10]
vlan[10]/name staff
port[1]
port[1]/enabled false
port[1]/mode access
port[1]/vlan 10
port[2]
port[2]/mode trunk
port[2]/tagged[10]
(exit 1)
