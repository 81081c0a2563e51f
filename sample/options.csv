id,kind,under,depends_on,suites,start,months,end,opens_months,closes_months,granted,exercised,waived
A1,renewal,L1,,,,60,,12,6,,,
A2,expansion,L1,A1,410,2028-07-01,60,,12,6,,,
B1,renewal,L2,,,,36,,12,6,,,
C1,renewal,L3,,,,36,,12,6,,,
C2,renewal,C1,,,,36,,12,6,,,
