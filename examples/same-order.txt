// The shopper double-clicks, and clicks once more after the order is paid. It's charged once.
clicks   -a-a----a-|
reply    -----a-----
> send clicks with reply within 6
charges  -a--------|
> ignored charges
spare    ---a----a-|
> answered charges
page     -----a----|
