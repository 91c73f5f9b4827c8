Committed 10 steps.
> delete vlan[10]
> set port[1]/vlan 20
> delete port[2]/tagged[10]
> set vlan[20]
> plan
1. create vlan[20]
2. change port[1]/vlan from 10 to 20
3. delete port[2]/tagged[10]
4. unset vlan[10]/name, which was staff
5. delete vlan[10]
> trial 60
Committed 5 steps.
This is a trial. The switch goes back unless it's confirmed within 60 seconds.
> set system/hostname depot
> set vlan[10]
> set port[2]/tagged[10]
> plan
1. change system/hostname from annex to depot
2. create vlan[10]
3. create port[2]/tagged[10]
> commit
Nothing was done, because vlan[10] is on trial.
> discard
> set system/hostname depot
> set vlan[20]/name guests
> set port[2]/tagged[20]
> plan
1. change system/hostname from annex to depot
2. set vlan[20]/name to guests
3. create port[2]/tagged[20]
> commit
Nothing was done, because going back from the trial would then break these settings:
  vlan[20]/name: it needs vlan[20] to exist
  port[2]/tagged[20]: it needs vlan[20] to exist
> confirm
The trial is confirmed.
> commit
Committed 3 steps.
(exit 1)
