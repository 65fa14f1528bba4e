# When Would My Job Start

A UDP server that estimates when a proposed job would start on a cluster. SPEC.md describes it.
