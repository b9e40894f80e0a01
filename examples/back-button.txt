// The shopper pays, and presses Back before the reply comes.
pay    -a-------
back   ----x----
reply  ------a--

// Request a is already out, but Back cancels it, so its reply never shows.
> cancel pay on back
live   -a--|
> latest live with reply
page   ---------

// Canceling the replies keeps it off the page too, and ends the row there.
> latest pay with reply
paid   ------a--
> cancel paid on back
shown  ----|
