# Mouse track measurements

A server that measures recorded mouse tracks. Analysis tools talk to it over TCP, in lines of JSON.

    stet build
    tmp/main --listen 127.0.0.1:9000
