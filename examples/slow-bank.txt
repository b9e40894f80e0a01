// The same payment is confirmed by a redirect and by a webhook, and the network adds three moments.
redirect   --r|
webhook    --w------p|
> merge redirect webhook
sent       --r------p|
             w
> delay sent by 3
received   -----r------p|
                w

// The first news comes exactly on the deadline, which is in time. The last comes too late.
> timeout received after 5
page       -----r----#
                w
