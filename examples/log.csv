start,end,maneuver
2027-01-08T00:00:00,2027-01-08T00:20:00,Standstill
2027-01-08T00:20:00,2027-01-08T00:24:00,Pump start
2027-01-08T00:24:00,2027-01-08T04:14:00,Pumping
2027-01-08T04:14:00,2027-01-08T04:16:00,Pump stop
2027-01-08T04:16:00,2027-01-08T05:26:00,Standstill
2027-01-08T05:26:00,2027-01-08T05:29:00,Turbine start
2027-01-08T05:29:00,2027-01-08T05:34:00,Speed no load
2027-01-08T05:34:00,2027-01-08T05:59:00,Part load
2027-01-08T05:59:00,2027-01-08T08:19:00,Full load
2027-01-08T08:19:00,2027-01-08T08:22:00,Turbine stop
2027-01-08T08:22:00,2027-01-08T09:17:00,Standstill
2027-01-08T09:17:00,2027-01-08T09:21:00,Pump start
2027-01-08T09:21:00,2027-01-08T12:11:00,Pumping
2027-01-08T12:11:00,2027-01-08T12:13:00,Pump stop
2027-01-08T12:13:00,2027-01-08T12:16:00,Turbine start
2027-01-08T12:16:00,2027-01-08T12:18:00,Speed no load
2027-01-08T12:18:00,2027-01-08T13:08:00,Part load
2027-01-08T13:08:00,2027-01-08T13:11:00,Turbine stop
2027-01-08T13:11:00,2027-01-08T14:31:00,Standstill
2027-01-08T14:31:00,2027-01-08T14:34:00,Turbine start
2027-01-08T14:34:00,2027-01-08T14:41:00,Speed no load
2027-01-08T14:41:00,2027-01-08T16:16:00,Full load
2027-01-08T16:16:00,2027-01-08T16:17:30,Load rejection
2027-01-08T16:17:30,2027-01-08T16:25:30,Speed no load
2027-01-08T16:25:30,2027-01-08T16:55:30,Part load
2027-01-08T16:55:30,2027-01-08T18:40:30,Full load
2027-01-08T18:40:30,2027-01-08T18:43:30,Turbine stop
2027-01-08T18:43:30,2027-01-08T20:23:30,Standstill
2027-01-08T20:23:30,2027-01-08T20:27:30,Pump start
2027-01-08T20:27:30,2027-01-08T22:32:30,Pumping
2027-01-08T22:32:30,2027-01-08T22:34:30,Pump stop
2027-01-08T22:34:30,2027-01-08T23:59:00,Standstill
