Committed 10 steps.
> delete vlan[10]
> set port[1]/vlan 20
> delete port[2]/tagged[10]
> set vlan[20]
> trial 60
There's no plan to commit.
> plan
1. create vlan[20]
2. change port[1]/vlan from 10 to 20
3. delete port[2]/tagged[10]
4. unset vlan[10]/name, which was staff
5. delete vlan[10]
> trial 0
Nothing was done, because the limit has to be 1 to 86,400 seconds.
> trial 86401
Nothing was done, because the limit has to be 1 to 86,400 seconds.
> trial 86400
Committed 5 steps.
This is a trial. The switch goes back unless it's confirmed within 86,400 seconds.
> set system/hostname depot
> plan
1. change system/hostname from annex to depot
> trial 60
Nothing was done, because a trial is open.
> save missing/office.conf
Can't save while a trial is open.
> cancel
Going back because the trial was cancelled. Everything is back as it was.
> plan
1. change system/hostname from annex to depot
> commit
Committed 1 step.
(exit 1)
