Summary of 9 announcements on 2 terminals
  completed: 5
  cut off by the terminal: 1
  cut off by the vendor's skip: 1
  dropped by the terminal: 1
  dropped by the vendor's skip: 0
  unknown: 1
Of these, 1 started late.

Prompts whose important words most often went unspoken
1. balance: unspoken in 1 of 1 announcement
  words lost: amount (1)
  how: dropped by the terminal (1)
  afterward: not recovered (1)
2. prize: unspoken in 1 of 3 announcements
  words lost: amount (1)
  how: cut off by the terminal (1)
  afterward: not recovered (1)
  not counted: unknown (1)
3. total: unspoken in 0 of 2 announcements
  not counted: skipped by the vendor (1)
  timing: started late (1)

Causes of the losses
1. prompt battery: 2 losses, 2 not recovered
  balance: not recovered (1)
  prize: not recovered (1)

Episodes of confusion
1. madrid-14, 2027-01-05 (UTC+01:00) at 09:30:04.000: 1 repeat request and 1 correction in 3s
  09:30:00.150 "Cupón premiado con" (prize a1, cut off by the terminal)
    not heard: "veinte euros" (important: amount)
    cause: prompt battery; not recovered
  09:30:01.600 nothing heard (balance a2, dropped by the terminal)
    not heard: "Saldo: ciento diez euros" (important: amount)
    cause: prompt battery; not recovered

Transcript of madrid-14, 2027-01-05 (UTC+01:00)
  09:30:00.000 key scan
  09:30:00.150 "Cupón premiado con" (prize a1, cut off by the terminal)
    not heard: "veinte euros" (important: amount)
    cause: prompt battery; not recovered
  09:30:01.600 nothing heard (balance a2, dropped by the terminal)
    not heard: "Saldo: ciento diez euros" (important: amount)
    cause: prompt battery; not recovered
  09:30:01.650 "Batería baja" (battery a3, completed)
  09:30:04.000 key repeat
  09:30:04.100 "Batería baja" (battery a4, completed)
  09:30:07.000 key correct
  09:30:09.000 key scan
  09:30:09.150 "Cupón premiado con veinte euros" (prize a5, completed)

Transcript of tenerife-3, 2027-01-05 (UTC+00:00)
  11:00:00.050 "Bienvenido al sorteo del martes" (welcome b1, completed)
  11:00:03.400 "Dos cupones, total cuatro euros" (total b2, completed, late after waiting 3.2s)
  11:01:00.050 "Dos cupones," (total b3, cut off by the vendor's skip)
    not heard: "total cuatro euros" (important: amount)
  11:01:00.900 key skip
  11:01:30.050 "Cupón" (prize b4, unknown)
    not confirmed: "premiado con veinte euros" (important: amount)
