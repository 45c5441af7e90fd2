# A small works. Volumes are in cubic meters.
outside river town lagoon drain
junction inlet clarifier filters lab
tank clearwell gauge 15

pipe raw       river     -> inlet      meter 1%
pipe dosed     inlet     -> clarifier
pipe sludge    clarifier -> lagoon     meter 5%
pipe settled   clarifier -> filters
pipe filtered  filters   -> clearwell  meter 1%
pipe supply    clearwell -> town       meter 1% + 2
pipe sample    clearwell -> lab        meter 0.5
pipe rinse     town      -> lab        meter 2%
pipe lab_waste lab       -> drain
