# Laboratory airflow scenarios

A TCP server that solves room pressures in branching building scenarios. SPEC.md says what it's for.

    stet build
    tmp/main --listen 127.0.0.1:7400
