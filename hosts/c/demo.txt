Shows
  Amsterdam  arrives Mon 09:00
  Hamburg    arrives Tue 07:25
  Munich     arrives Wed 09:50, with a second driver
  Oslo       arrives Mon 10:50
  Stockholm  arrives Tue 10:00, LATE by 60 minutes, with a second driver

Regular driver
  Mon 09:00   1h00  other work   Amsterdam
  Mon 10:00  13h30  daily rest   Amsterdam
  Mon 23:30   1h00  other work   Amsterdam
  Tue 00:30   3h10  driving      Amsterdam to Osnabrueck
  Tue 03:40   0h45  break        Osnabrueck
  Tue 04:25   3h00  driving      Osnabrueck to Hamburg
  Tue 07:25   1h35  break        Hamburg
  Tue 09:00   1h00  other work   Hamburg
  Tue 10:00  13h30  daily rest   Hamburg
  Tue 23:30   1h00  other work   Hamburg
  Wed 00:30   3h20  break        Hamburg to Magdeburg
  Wed 03:50   3h50  driving      Magdeburg to Nuremberg
  Wed 07:40   2h10  break        Nuremberg to Munich
  Wed 09:50   0h10  break        Munich
  Wed 10:00   1h00  other work   Munich
  Wed 11:00  12h30  daily rest   Munich
  Wed 23:30   1h00  other work   Munich
  Thu 00:30   2h10  driving      Munich to Nuremberg
  Thu 02:40   0h45  break        Nuremberg
  Thu 03:25   3h50  driving      Nuremberg to Kassel
  Thu 07:15  11h00  daily rest   Kassel
  Thu 18:15   3h55  driving      Kassel to Hamburg
  Thu 22:10  61h30  weekly rest  Hamburg
  Sun 11:40   1h20  driving      Hamburg to Kiel
  Sun 13:00   1h00  other work   Kiel
  Sun 14:00  20h00  daily rest   Kiel to Oslo port, by ferry
  Mon 10:00   0h30  other work   Oslo port
  Mon 10:30   0h20  driving      Oslo port to Oslo
  Mon 10:50   0h10  break        Oslo
  Mon 11:00   1h00  other work   Oslo
  Mon 12:00  11h30  daily rest   Oslo
  Mon 23:30   1h00  other work   Oslo
  Tue 00:30   1h50  break        Oslo to Orje
  Tue 02:20   3h20  driving      Orje to Karlstad
  Tue 05:40   4h20  break        Karlstad to Stockholm
  Tue 10:00   1h00  other work   Stockholm
  Tue 11:00  12h30  daily rest   Stockholm
  Tue 23:30   1h00  other work   Stockholm

Second driver
  Tue 23:30   1h00  other work   Hamburg
  Wed 00:30   3h20  driving      Hamburg to Magdeburg
  Wed 03:50   3h50  break        Magdeburg to Nuremberg
  Wed 07:40   2h10  driving      Nuremberg to Munich
  Wed 09:50   0h10  break        Munich
  Wed 10:00   1h00  other work   Munich

Second driver
  Mon 23:30   1h00  other work   Oslo
  Tue 00:30   1h50  driving      Oslo to Orje
  Tue 02:20   3h20  break        Orje to Karlstad
  Tue 05:40   4h20  driving      Karlstad to Stockholm
  Tue 10:00   1h00  other work   Stockholm
