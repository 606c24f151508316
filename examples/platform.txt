# A small, made-up production platform.

# Wells and separation
source    WELLS    Well fluids
equipment CH-100   Production choke
valve     XV-100   Separator inlet
equipment V-100    Production separator
flow WELLS > CH-100 > XV-100 > V-100

# Oil export, by two trains that each have a strainer, a pump and a cooler
valve     XV-110   Separator oil outlet
junction  OIL-IN   Oil suction header
valve     HV-121A  Train A suction
equipment F-120A   Strainer A
pump      P-120A   Oil export pump A
valve     HV-122A  Pump A discharge
equipment E-120A   Oil cooler A
valve     HV-123A  Train A outlet
valve     HV-121B  Train B suction
equipment F-120B   Strainer B
pump      P-120B   Oil export pump B
valve     HV-122B  Pump B discharge
equipment E-120B   Oil cooler B
valve     HV-123B  Train B outlet
junction  OIL-OUT  Oil discharge header
valve     HV-130   Meter inlet
equipment M-130    Fiscal oil meter
valve     XV-140   Oil export riser
outlet    OIL      Oil pipeline
flow V-100 > XV-110 > OIL-IN
flow OIL-IN > HV-121A > F-120A > P-120A > HV-122A > E-120A > HV-123A > OIL-OUT
flow OIL-IN > HV-121B > F-120B > P-120B > HV-122B > E-120B > HV-123B > OIL-OUT
flow OIL-OUT > HV-130 > M-130 > XV-140 > OIL
standby P-120B for P-120A

# Gas export
valve     XV-200   Separator gas outlet
equipment V-200    Gas scrubber
valve     HV-210   Compressor suction
equipment K-210    Gas compressor
valve     XV-220   Gas export riser
outlet    GAS      Gas pipeline
flow V-100 > XV-200 > V-200 > HV-210 > K-210 > XV-220 > GAS

# Produced water
valve     XV-300   Separator water outlet
equipment V-300    Hydrocyclone
valve     HV-301   Hydrocyclone outlet
equipment V-305    Degasser
valve     HV-311A  Water pump A suction
pump      P-310A   Water pump A
valve     HV-312A  Water pump A discharge
valve     HV-311B  Water pump B suction
pump      P-310B   Water pump B
valve     HV-312B  Water pump B discharge
drain     SEA      Overboard caisson
flow V-100 > XV-300 > V-300 > HV-301 > V-305
flow V-305 > HV-311A > P-310A > HV-312A > SEA
flow V-305 > HV-311B > P-310B > HV-312B > SEA
standby P-310B for P-310A
