// The package's promises, as laws about the calls that a user makes. This module is only here for
// its proofs, and users can't import it.

// This proves that no call in the package breaks a `require`, such as those on signs and on
// repeated events. It covers every module from here. In timeline.stet, each importer would prove it
// again.
must only panic explicitly

// The laws, by subject. Their order doesn't matter.
part laws/maps, laws/events, laws/windows, laws/playheads, laws/deliveries

// The helpers that several subjects share.
part laws/readings, laws/actions

import ./fractions { fraction, is_sum, order }
import ./src/reordering { is_report }
import ./timeline { EventId, Fraction, Meter, Pin, PlayheadId, Position, Tempo, Timeline, bar }
