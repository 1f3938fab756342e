Station,Kind,Item,Seconds,Brook 7 kg,Cascade 9 kg,Brook 7 kg Eco
Cabinet,Fixture,Base pallet nest,70,PN-540,PN-600,PN-540
Cabinet,Part,Side panels,30,540 mm white,600 mm graphite,540 mm white
Cabinet,Setting,Clinch force,15,32 kN,32 kN,32 kN
Suspension,Part,Dampers,30,80 N,120 N,80 N
Suspension,Part,Hanger springs,30,SP-21,SP-21,SP-21
Suspension,Setting,Pin press depth,20,18 mm,18 mm,18 mm
Drum,Fixture,Tub cradle,180,TC-52,TC-66,TC-52
Drum,Part,Counterweights,60,9.5 kg,12 kg,9.5 kg
Drum,Setting,Bolt torque,30,24 Nm,30 Nm,24 Nm
Drum,Part,Bearing kit,30,BK-6205,BK-6205,BK-6205
Motor,Part,Motor,45,Brushed 420 W,Inverter 650 W,Inverter 450 W
Motor,Setting,Belt tension,25,310 Hz,345 Hz,310 Hz
Motor,Fixture,Pulley gauge,60,PG-2,PG-2,PG-2
Plumbing,Part,Drain pump,30,DP-30,DP-30,DP-30
Plumbing,Part,Inlet valve,30,2-way,2-way,3-way
Plumbing,Setting,Clamp pressure,15,5.5 bar,5.5 bar,5.5 bar
Door,Fixture,Gasket ring press,150,GR-300,GR-340,GR-300
Door,Part,Door assembly,45,300 mm white,340 mm chrome,300 mm white
Door,Fixture,Hinge shim,15,HS-2,,HS-2
Controls,Part,Fascia,30,Dial,Touch display,Dial
Controls,Part,Wi-Fi module,20,,WM-4,
Controls,Setting,Firmware,40,BR 3.2,CA 1.8,BR 3.2 Eco
Final test,Setting,Spin test speed,30,1200 rpm,1400 rpm,1200 rpm
Final test,Fixture,Unbalance weight,120,600 g,800 g,600 g
Final test,Setting,Leak test time,15,40 s,40 s,40 s
