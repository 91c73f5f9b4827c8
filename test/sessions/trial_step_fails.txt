Committed 10 steps.
> delete vlan[10]
> set port[1]/vlan 20
> delete port[2]/tagged[10]
> set vlan[20]
> plan
1. create vlan[20]
2. change port[1]/vlan from 10 to 20
3. delete port[2]/tagged[10]
4. unset vlan[10]/name, which was staff
5. delete vlan[10]
> refuse 5
> refuse 8
> trial 60
Step 5 (delete vlan[10]) failed with code 5. Everything is back as it was, except:
  Step 2 (change port[1]/vlan from 10 to 20) is still in effect: its undo was refused with code 5.
  Step 1 (create vlan[20]) is still in effect: step 2 can't work without it.
The trial is still open, and each check will try again.
> wait 1
Going back because a step failed. Everything is back as it was.
> show
system/hostname annex
vlan[10]
vlan[10]/name staff
port[1]
port[1]/enabled true
port[1]/mode access
port[1]/vlan 10
port[2]
port[2]/mode trunk
port[2]/tagged[10]
(exit 1)
