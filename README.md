# Club Keys Before Graduation

A TCP console that finds which of a student club's accounts would become unrecoverable after graduation, and guides the handovers in a safe order.
