# 1. Rain {label:rain}

{index-from:rain}Warm air can hold more water than cold air. When damp air rises over a hill it cools, and the
water that it can no longer hold gathers on specks of dust and salt. A cloud{index:cloud} is a great many of
these droplets, each too light to fall.

It takes about a million droplets to make one raindrop. They grow by bumping into each other, or,
in a cold cloud, by freezing on to crystals of ice that melt again on the way down.{index-to:rain}

## Where it goes

Some rain is caught by leaves, and dries there. More soaks into the soil. What the soil can't take
flows over the surface, and is called {label:runoff} runoff{index:runoff}. Too much of it at once makes a flood,
as we'll see on page {page:floods}.

Water that sinks below the roots may travel for years before it comes out at a spring. That's why
a river (page {page:rivers}) still flows after a month without rain.
