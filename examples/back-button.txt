// The shopper pays, and presses Back before the reply comes.
pay    -a-------
back   ----x----
reply  ------a--

// Canceling the requests only stops new ones. Request a is already out, so its reply still shows.
> cancel pay on back
live   -a--|
> latest live with reply
leaky  ------a--

// Canceling the replies is what keeps a late one off the page.
> latest pay with reply
paid   ------a--
> cancel paid on back
shown  ----|
