Committed 10 steps.
> delete vlan[10]
> set port[1]/vlan 20
> delete port[2]/tagged[10]
> set vlan[20]
> plan
1. create vlan[20]
2. change port[1]/vlan from 10 to 20
3. delete port[2]/tagged[10]
4. unset vlan[10]/name, which was staff
5. delete vlan[10]
> trial 60
Committed 5 steps.
This is a trial. The switch goes back unless it's confirmed within 60 seconds.
> set vlan[30]
> timeout 5
> restart
Going back because the daemon restarted. Everything is back as it was, except:
  vlan[20] may or may not be back (it wasn't there): its undo failed with code 110.
The trial is still open, and each check will try again.
> restart
Going back because the daemon restarted. Everything is back as it was.
> show
system/hostname annex
vlan[10]
vlan[10]/name staff
port[1]
port[1]/enabled true
port[1]/mode access
port[1]/vlan 10
port[2]
port[2]/mode trunk
port[2]/tagged[10]
> plan
There's nothing to change.
(exit 1)
