// An impatient shopper clicks Pay twice, and we expect two charges. We're wrong.
clicks   -a-b------c----|
> debounce clicks for 3
charges  ----a-b------c-|
