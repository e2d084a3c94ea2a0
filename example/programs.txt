# PROGRAM [LIBRARY...]
nginx    libssl3 zlib1g
postfix  libssl3
sshd     libssl3 zlib1g
indexer  libxml2
bash
