# What was installed when the logs begin.
2026-02-01T00:00:00Z install libssl3 3.0.9-1
2026-02-01T00:00:00Z install zlib1g 1:1.2.13-1
2026-02-01T00:00:00Z install libxml2 2.9.14-2

2026-02-11T06:00:00Z upgrade zlib1g 1:1.2.13-2
2026-03-03T06:00:00Z upgrade libssl3 3.0.14-1
2026-03-03T10:00:00Z rollback libssl3 3.0.9-1
2026-03-04T06:00:00Z upgrade libssl3 3.0.14-2
