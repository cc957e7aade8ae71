# rates

Rates that remember their numerators and denominators by group, so they pool correctly and can
separate a real change from a change in mix.
