// The expedition, as Winnie has been told it. This file is only ever given orders.
import ./sentences { Relative }
import ./valley { Hour, Landmark, Site, Tool }

// A costume, either to pass as one of a relative's helpers or to slip by them.
pub type Ruse = join(Relative) | avoid(Relative)

pub type Order = meet(Landmark) | dig(Site) | bring(Tool) | start(Hour) | ruse(Ruse)

// The five questions that a plan has to answer.
pub type Topic = meeting | site | tool | hour | ruse

pub fn Order.topic(self) -> Topic {
  match self {
    :meet(_) => :meeting
    :dig(_) => :site
    :bring(_) => :tool
    :start(_) => :hour
    :ruse(_) => :ruse
  }
}

pub fn Order.phrase(self) -> Text {
  match self {
    :meet(landmark) => "meet at the {landmark.name}"
    :dig(site) => "dig at the {site.name}"
    :bring(tool) => "bring the {tool.name}"
    :start(hour) => "start {hour.phrase}"
    :ruse(:join(relative)) => "join {relative.title}"
    :ruse(:avoid(relative)) => "avoid {relative.title}"
  }
}

pub data Plan {
  meeting: Landmark? = none,
  site: Site? = none,
  tool: Tool? = none,
  hour: Hour? = none,
  ruse: Ruse? = none,
}

pub fn Plan.order_on(self, topic: Topic) -> Order? {
  match topic {
    :meeting => @meeting.map(it => Order.meet(it))
    :site => @site.map(it => Order.dig(it))
    :tool => @tool.map(it => Order.bring(it))
    :hour => @hour.map(it => Order.start(it))
    :ruse => @ruse.map(it => Order.ruse(it))
  }
}

fn Plan.follow(edit self, order: Order) {
  match order {
    :meet(landmark) => @meeting = landmark
    :dig(site) => @site = site
    :bring(tool) => @tool = tool
    :start(hour) => @hour = hour
    :ruse(ruse) => @ruse = ruse
  }
}

pub fn Plan.following(self, orders: [Order]) -> Plan {
  // On each question, she goes by the last thing that she was told.
  claim every topic: Topic {
    spec latest = orders.filter(order => order.topic() == topic).last()
    result.order_on(topic) == if latest is none { @order_on(topic) } else { latest }
  }

  var plan = copy self
  for order in orders { plan.follow(order) }
  plan
}

// If nobody names an hour, the expedition drifts off at teatime.
pub fn Plan.starting_hour(self) -> Hour { @hour else :tea }
