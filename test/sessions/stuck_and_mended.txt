Committed 10 steps.
> set system/hostname lab
> set port[1]/vlan 20
> set port[2]/tagged[20]
> set vlan[20]
> plan
1. change system/hostname from annex to lab
2. create vlan[20]
3. change port[1]/vlan from 10 to 20
4. create port[2]/tagged[20]
> refuse 4
> refuse 5
> commit
Step 4 (create port[2]/tagged[20]) failed with code 5. Everything is back as it was, except:
  Step 3 (change port[1]/vlan from 10 to 20) is still in effect: its undo was refused with code 5.
  Step 2 (create vlan[20]) is still in effect: step 3 can't work without it.
> show
system/hostname annex
vlan[10]
vlan[10]/name staff
vlan[20]
port[1]
port[1]/enabled true
port[1]/mode access
port[1]/vlan 20
port[2]
port[2]/mode trunk
port[2]/tagged[10]
> plan
1. change system/hostname from annex to lab
2. create port[2]/tagged[20]
> commit
Committed 2 steps.
(exit 1)
