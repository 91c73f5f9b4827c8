Committed 10 steps.
> delete vlan[10]
> set port[1]/vlan 20
> delete port[2]/tagged[10]
> set vlan[20]
> plan
1. create vlan[20]
2. change port[1]/vlan from 10 to 20
3. delete port[2]/tagged[10]
4. unset vlan[10]/name, which was staff
5. delete vlan[10]
> trial 60
Committed 5 steps.
This is a trial. The switch goes back unless it's confirmed within 60 seconds.
> refuse 4
> wait 60
Going back because the time ran out. Everything is back as it was, except:
  port[1]/vlan isn't back (it was 10): its undo was refused with code 5.
  vlan[20] isn't back (it wasn't there): it's needed as it is until port[1]/vlan is back.
The trial is still open, and each check will try again.
> confirm
The trial isn't confirmed, because the time ran out.
> set system/hostname depot
> plan
1. change system/hostname from annex to depot
> commit
Nothing was done, because a trial is open.
> wait 1
Going back because the time ran out. Everything is back as it was.
> show
system/hostname annex
vlan[10]
vlan[10]/name staff
port[1]
port[1]/enabled true
port[1]/mode access
port[1]/vlan 10
port[2]
port[2]/mode trunk
port[2]/tagged[10]
(exit 1)
