tray,well,sample,low,high
T1,A1,Pt-ref,85,95
T1,A2,Ni-01,,
T1,B1,Pd-ref,45,55
T1,B2,Ni-03,,
T1,C1,silica,0.5,2
T1,C2,Ni-04,,
T2,A1,Co-01,,
T2,A2,Pt-ref,85,95
T2,B1,Co-02,,
T2,B2,silica,0.5,2
T2,C1,,,
T2,C2,,,
