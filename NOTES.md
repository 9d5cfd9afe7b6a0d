# Notes

## Open questions
- **Should a bridge reopen while a sensor is dead?** Not here. The lost sensor might have been the windy one, so every sensor of a direction has to report. To do without one, the operator takes it off that direction's list.
- **Should losing sensors close a class that's open?** Not here. The class stays open, and the advice calls that unconfirmed. So wind that only a lost sensor would have seen closes nothing.
- **Is a lone high reading a fault, or a local wind?** The spec sets aside sensors that disagree, so once a majority outvotes it, it neither closes a class nor delays reopening. The advice names the sensor.
- **Which class is the more vulnerable, a truck or a bus?** The operator says, by the order of the classes.

## Rules that must always hold
1. Losing a sensor never relaxes a restriction.
2. A barred class reopens only after the full number of consecutive calm minutes, and a gap in the readings restarts the count.
3. A more vulnerable class is never allowed where a less vulnerable one is barred.
4. One minute of trusted wind at a class's closing limit bars that class.
5. Worse pavement never relaxes a restriction.
6. A barred class is told what it still needs, and reopens once it has had that.
