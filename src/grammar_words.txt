a about above across after again against ago ain't all almost along also although always am among an
and another any anybody anyone anything are aren't around as asked at away back be because been
before behind being below beneath beside between beyond both but by can can't cannot could couldn't
did didn't do does doesn't doing don't done down dr during each either else enough even ever every
everybody everyone everything few for from get gets getting go goes going gone got had hadn't has
hasn't have haven't having he he'd he'll her here hers herself him himself his how i i'd i'll i'm
i've if in into is isn't it it'd it'll its itself just least less let like many may me might mine
more most mr mrs ms much must mustn't my myself neither never no nobody none nor not nothing now of
off oh on once one only onto or other others ought our ours ourselves out over own per said same say
says shall she she'd she'll should shouldn't since so some somebody someone something still such
than that the their theirs them themselves then there these they they'd they'll they're they've this
those though three through till to too toward towards two under unless until up upon us very was
wasn't we we'd we'll we're we've well went were weren't what when where whether which while who
who'd whom whose why will with within without won't would wouldn't yes yet you you'd you'll you're
you've your yours yourself yourselves
