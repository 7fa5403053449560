Shows
  Amsterdam  arrives Mon 09:00
  Hamburg    arrives Tue 07:25
  Munich     arrives Wed 09:50, with a second driver
  Oslo       arrives Sun 10:50
  Stockholm  arrives Tue 10:00, LATE by 60 minutes, with a second driver
  Linkoping  arrives Wed 03:10
  Gothenburg arrives Thu 04:10
  Copenhagen arrives Sat 04:40
  Aarhus     arrives Sun 04:30
  Flensburg  arrives Mon 03:00

Regular driver
  Mon 09:00   1h00  other work           Amsterdam
  Mon 10:00  13h30  daily rest           Amsterdam
  Mon 23:30   1h00  other work           Amsterdam
  Tue 00:30   3h10  driving              Amsterdam to Osnabrueck
  Tue 03:40   0h45  break                Osnabrueck
  Tue 04:25   3h00  driving              Osnabrueck to Hamburg
  Tue 07:25   1h35  break                Hamburg
  Tue 09:00   1h00  other work           Hamburg
  Tue 10:00  13h30  daily rest           Hamburg
  Tue 23:30   1h00  other work           Hamburg
  Wed 00:30   3h20  break                Hamburg to Magdeburg
  Wed 03:50   3h50  driving              Magdeburg to Nuremberg
  Wed 07:40   2h10  break                Nuremberg to Munich
  Wed 09:50   0h10  break                Munich
  Wed 10:00   1h00  other work           Munich
  Wed 11:00  12h30  daily rest           Munich
  Wed 23:30   1h00  other work           Munich
  Thu 00:30   2h10  driving              Munich to Nuremberg
  Thu 02:40   0h45  break                Nuremberg
  Thu 03:25   3h50  driving              Nuremberg to Kassel
  Thu 07:15  47h45  weekly rest          Kassel
  Sat 07:00   3h55  driving              Kassel to Hamburg
  Sat 10:55   0h45  break                Hamburg
  Sat 11:40   1h20  driving              Hamburg to Kiel
  Sat 13:00   1h00  other work           Kiel
  Sat 14:00  20h00  daily rest           Kiel to Oslo port, by ferry
  Sun 10:00   0h30  other work           Oslo port
  Sun 10:30   0h20  driving              Oslo port to Oslo
  Sun 10:50  24h10  daily rest           Oslo
  Mon 11:00   1h00  other work           Oslo
  Mon 12:00  11h30  daily rest           Oslo
  Mon 23:30   1h00  other work           Oslo
  Tue 00:30   1h50  break                Oslo to Orje
  Tue 02:20   3h20  driving              Orje to Karlstad
  Tue 05:40   4h20  break                Karlstad to Stockholm
  Tue 10:00   1h00  other work           Stockholm
  Tue 11:00  12h30  daily rest           Stockholm
  Tue 23:30   1h00  other work           Stockholm
  Wed 00:30   2h40  driving              Stockholm to Linkoping
  Wed 03:10   5h50  break                Linkoping
  Wed 09:00   1h00  other work           Linkoping
  Wed 10:00  13h30  daily rest           Linkoping
  Wed 23:30   1h00  other work           Linkoping
  Thu 00:30   3h40  driving              Linkoping to Gothenburg
  Thu 04:10  28h50  reduced weekly rest  Gothenburg
  Fri 09:00   1h00  other work           Gothenburg
  Fri 10:00  13h30  daily rest           Gothenburg
  Fri 23:30   1h00  other work           Gothenburg
  Sat 00:30   4h10  driving              Gothenburg to Copenhagen
  Sat 04:40   7h20  break                Copenhagen
  Sat 12:00   1h00  other work           Copenhagen
  Sat 13:00  10h30  reduced daily rest   Copenhagen
  Sat 23:30   1h00  other work           Copenhagen
  Sun 00:30   4h00  driving              Copenhagen to Aarhus
  Sun 04:30   4h30  break                Aarhus
  Sun 09:00   1h00  other work           Aarhus
  Sun 10:00  13h30  daily rest           Aarhus
  Sun 23:30   1h00  other work           Aarhus
  Mon 00:30   2h30  driving              Aarhus to Flensburg
  Mon 03:00  30h00  daily rest           Flensburg
  Tue 09:00   1h00  other work           Flensburg
  Tue 10:00  13h30  daily rest           Flensburg
  Tue 23:30   1h00  other work           Flensburg
  Debt of 970 minutes from the rest at Thu 04:10 of week 2, due by Mon 00:00 of week 6
    paid by the rest at Mon 03:00 of week 3

Second driver
  Tue 23:30   1h00  other work           Hamburg
  Wed 00:30   3h20  driving              Hamburg to Magdeburg
  Wed 03:50   3h50  break                Magdeburg to Nuremberg
  Wed 07:40   2h10  driving              Nuremberg to Munich
  Wed 09:50   0h10  break                Munich
  Wed 10:00   1h00  other work           Munich

Second driver
  Mon 23:30   1h00  other work           Oslo
  Tue 00:30   1h50  driving              Oslo to Orje
  Tue 02:20   3h20  break                Orje to Karlstad
  Tue 05:40   4h20  driving              Karlstad to Stockholm
  Tue 10:00   1h00  other work           Stockholm
