MAR to QUAY TIDE: v.16-20
