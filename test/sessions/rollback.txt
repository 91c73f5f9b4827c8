Committed 10 steps.
> delete port[1]
> set system/hostname lab
> plan
1. unset port[1]/enabled, which was true
2. unset port[1]/vlan, which was 10
3. unset port[1]/mode, which was access
4. delete port[1]
5. change system/hostname from annex to lab
> timeout 5
> commit
Step 5 (change system/hostname from annex to lab) failed with code 110. Everything is back as it was.
> show
system/hostname annex
vlan[10]
vlan[10]/name staff
port[1]
port[1]/enabled true
port[1]/mode access
port[1]/vlan 10
port[2]
port[2]/mode trunk
port[2]/tagged[10]
(exit 1)
