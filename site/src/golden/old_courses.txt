R4i0 M3m0 H3i0 D2m0 F2i0 W2o0 W5m0 F6i-1 M7i0 R8i1 D5i0 H6m0 H10i1 W9i0 R11i1 M10m0 F8i1 D8m0 M14i1 H13i1 D12i-1 R13m0 W12m0 F11i1 H16i1 M17i1 F14i1 D15i1 R16m0 W15m0 Mh1 Rh0 D18i2 Hh-2 Wh2 F17i1 Fh0 Dh-1
R4i0 M3m0 H3i0 D2m-1 F2o0 W2i0 D5i-1 F5m0 W6i1 H6m0 M7i0 R7m0 F9i-1 M11i1 H10i1 D8i-1 R10m0 W8m0 M14i1 H13i1 W12i1 R13m0 D11i-1 F10i-1 R17i-2 W15i-2 H16i1 M16m0 F13i-1 D14i-1 Mh-1 Hh-2 D16i-1 Rh-1 W17i1 F15i0 Fh1 Wh-2 Dh2
R3m0 M2o0 F4i-1 W3i0 H2m0 D2i-1 W7i1 R5m0 D5i-1 F6i-1 M4o0 H3i1 R8i0 M7m0 F9i-1 W9m0 H6i-1 D7i-1 M10m0 R11m0 W13i1 F11i-1 D10i-1 H9i0 F14i-1 M13m0 R14m0 W16i-2 H13i1 D12i0 M17i1 H15m0 W16i1 F15i0 D14i0 R18i2 Hh-1 Mh0 Rh0 D18i1 Fh0 Wh2
