# On-set look trim server

A TCP server where colorists trim the looks of groups of shots, while monitors show them. SPEC.md describes it.
