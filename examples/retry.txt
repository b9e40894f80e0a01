// The shopper double-clicks, times out, pays again and presses Back, and then pays a third time.
clicks   -a-a----c----d---|
back     ----------x-------
reply    ------a----c---d--
> send clicks with reply within 4 unless back
charges  -a------c----d---|
> ignored charges
spare    ---a-------------|
> expired charges
sorry    -----a-----------|
> abandoned charges
left     ----------c------|

// The replies to a and c are late, so only d reaches the page.
> answered charges
page     ---------------d-|
