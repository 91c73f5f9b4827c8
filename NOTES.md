# Notes

## Open questions
The spec is a short brief, so these were decided here. The owner may want them otherwise.
- **Should a rollback go on after an undo fails?** It does, with every step that's still safe to
  undo. It leaves a step alone if something that's stuck depends on it, and reports that one too.
- **What if the running settings themselves break the schema?** They're refused, and the complaint
  says that it's about them, since no order can be trusted from there. The exception is a required
  setting that's missing, which a failed rollback can cause and her next proposal can mend.
- **Should deleting a virtual network move its ports out?** It doesn't. The proposal is refused, and
  the complaint names each port, since dropping a port unasked could cut her off.

## Rules that must always hold
1. An invalid proposal never touches the hardware, and the complaint points to the setting at fault.
2. The order works at every step, going forward and going back. A virtual network exists before a
   port joins it, and is empty before it's deleted.
3. A commit makes exactly the steps that I was shown. They give the settings that I asked for, and
   touch nothing else.
4. After a failure, either everything is back as it was, or I'm told exactly what couldn't be undone.
5. A valid proposal is never refused for want of an order.
