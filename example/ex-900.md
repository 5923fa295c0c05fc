# Servicing the EX-900

::: warning
Isolate the {{model:EX-900}} and lock the main switch before you touch its brake.
:::

1. Check that the brake's air gap is {{gap:0.3 mm}}.
2. Tighten the bolts to {{torque:60 Nm}}.

   Replace any bolt that shows rust.

Record the air gap in the log book of the lift.
