Committed 10 steps.
> set vlan[20]
> plan
1. create vlan[20]
> commit
Committed 1 step.
> delete port[2]/tagged[10]
> set vlan[20]/name guests
> plan
1. delete port[2]/tagged[10]
2. set vlan[20]/name to guests
> trial 60
Committed 2 steps.
This is a trial. The switch goes back unless it's confirmed within 60 seconds.
> set vlan[10]/name sales
> plan
1. change vlan[10]/name from staff to sales
> commit
Nothing was done, because this changes what's in vlan[10], which the trial moved something off and going back would use again.
> discard
> set port[2]/tagged[20]
> plan
1. create port[2]/tagged[20]
> commit
Nothing was done, because this starts using vlan[20], and going back would change what's in it.
> confirm
The trial is confirmed.
> commit
Committed 1 step.
(exit 1)
