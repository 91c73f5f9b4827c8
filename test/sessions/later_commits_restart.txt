Committed 10 steps.
> delete vlan[10]
> set port[1]/vlan 20
> delete port[2]/tagged[10]
> set vlan[20]
> plan
1. create vlan[20]
2. change port[1]/vlan from 10 to 20
3. delete port[2]/tagged[10]
4. unset vlan[10]/name, which was staff
5. delete vlan[10]
> trial 60
Committed 5 steps.
This is a trial. The switch goes back unless it's confirmed within 60 seconds.
> set vlan[30]
> set vlan[30]/name guests
> plan
1. create vlan[30]
2. set vlan[30]/name to guests
> commit
Committed 2 steps.
This commit stays, whatever becomes of the trial.
> set port[3]
> set port[3]/mode access
> set port[3]/vlan 30
> plan
1. create port[3]
2. set port[3]/mode to access
3. set port[3]/vlan to 30
> commit
Committed 3 steps.
This commit stays, whatever becomes of the trial.
> set vlan[30]/name visitors
> delete port[1]/enabled
> plan
1. change vlan[30]/name from guests to visitors
2. unset port[1]/enabled, which was true
> commit
Committed 2 steps.
This commit stays, whatever becomes of the trial.
> refuse 6
> restart
Going back because the daemon restarted. Everything is back as it was.
The later commits were kept.
> show
system/hostname annex
vlan[10]
vlan[10]/name staff
vlan[30]
vlan[30]/name visitors
port[1]
port[1]/mode access
port[1]/vlan 10
port[2]
port[2]/mode trunk
port[2]/tagged[10]
port[3]
port[3]/mode access
port[3]/vlan 30
(exit 0)
