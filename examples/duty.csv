maneuver,runs,hours
Turbine start,720,
Turbine stop,718,
Load rejection,2,
Pump start,500,
Pump stop,500,
Speed no load,,60
Part load,,400
Full load,,2300
Pumping,,2900
Standstill,,2950
