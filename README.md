# serentak

Turns a top-to-bottom page handler into a graph of service calls that start as early as their data
and effects allow. *Serentak* is Indonesian for "at the same time".
