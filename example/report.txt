Fixed as of 2026-03-07T18:00:00Z: 1 of 3 advisories

ADV-101 (zlib1g): fixed
  Published              2026-02-10T12:00:00Z
  Fixed in               1:1.2.13-2
  On disk                1:1.2.13-2
  Wait for installation  18h
  Wait for a restart     3d 21h

  WHEN                  EVENT                 RESULT
  2026-02-11T06:00:00Z  1:1.2.13-2 installed  patched but still running
  2026-02-15T03:00:00Z  reboot                fixed

  SERVICE  WAIT FOR A RESTART  STATE
  ssh      3d 21h              fixed at 2026-02-15T03:00:00Z
  web      3d 21h              fixed at 2026-02-15T03:00:00Z

ADV-102 (libssl3): patched but still running
  Published              2026-03-02T09:00:00Z
  Fixed in               3.0.14-1
  On disk                3.0.14-2
  Wait for installation  1d 17h
  Wait for a restart     3d 16h so far

  WHEN                  EVENT               RESULT
  2026-03-03T06:00:00Z  3.0.14-1 installed  patched but still running
  2026-03-03T10:00:00Z  3.0.9-1 installed   fix not installed
  2026-03-04T06:00:00Z  3.0.14-2 installed  patched but still running

  SERVICE  WAIT FOR A RESTART  STATE
  mail     35m                 fixed at 2026-03-04T06:30:00Z
  ssh      3d 16h              fixed at 2026-03-07T18:00:00Z
  web      3d 16h so far       old copy in 2 processes

  HOLDOUT  SERVICE  PROGRAM  STARTED               HOLDS
  400      web      nginx    2026-02-15T03:01:00Z  3.0.9-1
  1250     web      nginx    2026-03-04T07:00:00Z  3.0.9-1

ADV-103 (libxml2): fix not installed
  Published              2026-03-06T15:00:00Z
  Fixed in               2.9.14-3
  On disk                2.9.14-2
  Wait for installation  1d 3h so far
  Wait for a restart     0s
