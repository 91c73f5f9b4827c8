Committed 10 steps.
> delete vlan[10]
> set port[1]/vlan 20
> delete port[2]/tagged[10]
> set vlan[20]
> plan
1. create vlan[20]
2. change port[1]/vlan from 10 to 20
3. delete port[2]/tagged[10]
4. unset vlan[10]/name, which was staff
5. delete vlan[10]
> trial 60
Committed 5 steps.
This is a trial. The switch goes back unless it's confirmed within 60 seconds.
> wait 59
> confirm
The trial is confirmed.
> wait 600
> restart
> show
system/hostname annex
vlan[20]
port[1]
port[1]/enabled true
port[1]/mode access
port[1]/vlan 20
port[2]
port[2]/mode trunk
(exit 0)
