Committed 10 steps.
> delete vlan[10]
> set port[1]/vlan 20
> delete port[2]/tagged[10]
> set vlan[20]
> plan
1. create vlan[20]
2. change port[1]/vlan from 10 to 20
3. delete port[2]/tagged[10]
4. unset vlan[10]/name, which was staff
5. delete vlan[10]
> commit
Committed 5 steps.
(exit 0)
