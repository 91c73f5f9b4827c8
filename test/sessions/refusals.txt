Committed 10 steps.
> set system/hostname lab
> delete vlan[10]
> set port[3]
> plan
Refused:
  port[3]/mode: it's required
  port[1]/vlan: it needs vlan[10] to exist
  port[2]/tagged[10]: it needs vlan[10] to exist
> commit
There's no plan to commit.
> discard
> set port[49]
> set port[1]/enabled yes
> set vlan[10]/name a name that is too long for the chip
> delete port[1]/speed
> plan
Refused:
  port[49]: the key has to be a whole number from 1 to 48
  port[1]/enabled: the value has to be true or false
  vlan[10]/name: the value has to be printable text of 1 to 32 bytes
  port[1]/speed: there's no such setting
> show
system/hostname annex
vlan[10]
vlan[10]/name staff
port[1]
port[1]/enabled true
port[1]/mode access
port[1]/vlan 10
port[2]
port[2]/mode trunk
port[2]/tagged[10]
(exit 1)
