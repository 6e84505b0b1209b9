# termheap

A term heap for logic engines, with unification, choice points and a compacting collector.
