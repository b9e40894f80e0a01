// The shopper asks for a price with card a, then with card b. The first answer is the slower one.
requests  -a--b---------|
replies   -------b--a---|
> latest requests with replies
price     -------b------|

// Had they pressed Back just as the answer came, the answer would still be in time, since its row
// is above. The end is stacked under it, in the same moment.
back      -------x-------
> cancel price on back
shown     -------b
                 |
