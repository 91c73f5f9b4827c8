Committed 10 steps.
> delete vlan[10]
> set port[1]/vlan 20
> set port[2]/mode access
> set port[2]/vlan 20
> delete port[2]/tagged[10]
> set vlan[20]
> set vlan[20]/name front desk
> plan
1. create vlan[20]
2. set vlan[20]/name to front desk
3. change port[1]/vlan from 10 to 20
4. delete port[2]/tagged[10]
5. unset vlan[10]/name, which was staff
6. delete vlan[10]
7. change port[2]/mode from trunk to access
8. set port[2]/vlan to 20
> commit
Committed 8 steps.
> show
system/hostname annex
vlan[20]
vlan[20]/name front desk
port[1]
port[1]/enabled true
port[1]/mode access
port[1]/vlan 20
port[2]
port[2]/mode access
port[2]/vlan 20
> plan
There's nothing to change.
(exit 0)
