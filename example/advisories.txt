# NAME PUBLISHED LIBRARY FIXED_VERSION [DEADLINE]
ADV-101  2026-02-10T12:00:00Z  zlib1g   1:1.2.13-2
ADV-102  2026-03-02T09:00:00Z  libssl3  3.0.14-1    3d
ADV-103  2026-03-06T15:00:00Z  libxml2  2.9.14-3    7d
