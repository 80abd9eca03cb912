# varying

A value of any type that varies with named choices, so one calculation covers every scenario while
equal outcomes are stored and computed once.
