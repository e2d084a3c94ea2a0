2026-02-01T08:00:00Z start 410 nginx web
2026-02-01T08:00:00Z start 420 sshd ssh

# Neither of those has an exit record.
2026-02-15T03:00:00Z reboot
2026-02-15T03:01:00Z start 400 nginx web
2026-02-15T03:01:00Z fork 400 401
2026-02-15T03:01:00Z start 410 sshd ssh
2026-02-15T03:01:00Z start 420 postfix mail

# Mail is restarted after the upgrade, after the rollback and after the second upgrade.
2026-03-03T06:05:00Z exit 420
2026-03-03T06:05:00Z start 900 postfix mail
2026-03-03T10:05:00Z exit 900
2026-03-03T10:05:00Z start 950 postfix mail
2026-03-04T06:30:00Z exit 950
2026-03-04T06:30:00Z start 1200 postfix mail

# The web server is only reloaded, so its new worker inherits the old copy.
2026-03-04T07:00:00Z reload 400
2026-03-04T07:00:00Z fork 400 1250
2026-03-04T07:00:10Z exit 401

# A login session outlives the restart of sshd.
2026-03-04T07:10:00Z fork 410 1300
2026-03-04T07:10:00Z fork 1300 1301
2026-03-04T07:10:00Z start 1301 bash
2026-03-04T07:15:00Z exit 410
2026-03-04T07:15:00Z start 1350 sshd ssh
2026-03-07T18:00:00Z exit 1301
2026-03-07T18:00:00Z exit 1300
