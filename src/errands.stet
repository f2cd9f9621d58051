// The situations in which the player consoles, bargains and invites. Each topic has one of each.
// NAME stands for the resident.
import ./needs { Need }
import ./sayings { Saying }
import ./topics { Topic }
import ./winning { makes_spare_wish, suits_errand }

pub type Purpose = console | bargain | invite

pub data Errand { story: Text, plea: Saying, needs: List<Need>, ending: Text }

pub fn errand(topic: Topic, purpose: Purpose) -> Errand {
  claim not result.needs.is_empty() and every need in result.needs { suits_errand(need, topic) }
  claim not makes_spare_wish(result.plea.meaning())

  match purpose {
    :console => consolation(topic)
    :bargain => bargain(topic)
    :invite => invitation(topic)
  }
}

fn consolation(topic: Topic) -> Errand {
  match topic {
    :time => Errand {
      story: "NAME's brother was due home on a ship three weeks ago. NAME watches the sea, and has stopped making plans.",
      plea: Saying { frame: "Every tide seems to _.", point: :idea(:grow, :mine, :waiting) },
      needs: [:comfort(:waiting), :comfort(:future)],
      ending: "You watch the sea together, and plan a picnic for June. Toward evening there's a speck that might be a sail.",
    }
    :friendship => Errand {
      story: "NAME's oldest friend repeated something private, and there was shouting. Now NAME believes nobody.",
      plea: Saying { frame: "Whatever I say, I only _.", point: :idea(:grow, :ours, :quarrel) },
      needs: [:comfort(:quarrel), :comfort(:trust)],
      ending: "NAME writes a short, stiff note, and lets you deliver it unsealed. The answer is a cake.",
    }
    :money => Errand {
      story: "The bailiff has called on NAME twice this week, and the sock in the mattress is empty.",
      plea: Saying { frame: "All I do is _.", point: :idea(:grow, :mine, :debt) },
      needs: [:comfort(:debt), :comfort(:savings)],
      ending: "You go through the bills together, and find that the bailiff can't add. A penny goes back in the sock.",
    }
    :happiness => Errand {
      story: "NAME's old goat, who could climb any ladder in town, died on Sunday. Nothing seems likely to be good again.",
      plea: Saying {
        frame: "I see her little bell, and it's enough to _.",
        point: :idea(:grow, :mine, :grief),
      },
      needs: [:comfort(:grief), :comfort(:hope)],
      ending: "NAME tells you all about the goat, and then mentions that the neighbors' nanny is due in March.",
    }
    :knowledge => Errand {
      story: "NAME has failed the examination in geometry for the third time, and never wants to ask another question.",
      plea: Saying { frame: "The triangles just _.", point: :idea(:grow, :mine, :confusion) },
      needs: [:comfort(:confusion), :comfort(:curiosity)],
      ending: "You notice that the textbook was bound upside down. Ten minutes later, NAME is asking about circles.",
    }
    :health => Errand {
      story: "NAME has a wrenched back, and has been awake with it for three nights.",
      plea: Saying { frame: "I can't sneeze, or I _.", point: :idea(:grow, :mine, :pain) },
      needs: [:comfort(:pain), :comfort(:sleep)],
      ending: "You fold your coat into a cushion. NAME is snoring before you've finished, and wakes much better.",
    }
  }
}

fn bargain(topic: Topic) -> Errand {
  match topic {
    :time => Errand {
      story: "NAME remembers all that ever happened here, which you'd like for your book, but is far too busy to tell it.",
      plea: Saying { frame: "Chores, chores! How they _.", point: :idea(:shrink, :mine, :today) },
      needs: [:comfort(:time), :request(:memories), :sincerity],
      ending: "You do the chores, and NAME talks. You fill nine pages on the Year of the Whale alone.",
    }
    :friendship => Errand {
      story: "NAME could get you received in any house in town, but is lonely in the evenings, and wary of being used.",
      plea: Saying {
        frame: "Visitors always go home, and so they _.",
        point: :idea(:end, :ours, :friendship),
      },
      needs: [:comfort(:company), :request(:welcome), :sincerity],
      ending: "It's agreed: dominoes every evening, in return for eleven letters of introduction.",
    }
    :money => Errand {
      story: "NAME has the only dictionary of Underside speech, and wants a fortune for it, because customers are so few.",
      plea: Saying { frame: "One more quiet month will _.", point: :idea(:end, :mine, :savings) },
      needs: [:comfort(:work), :discount, :sincerity],
      ending: "You promise orders from home, and get it for fourpence. Every entry reads, \"Just what it says.\"",
    }
    :happiness => Errand {
      story: "You dread the basket ride home. NAME fears nothing and could teach you how, but has heard every joke in town.",
      plea: Saying {
        frame: "The same six jokes! It's enough to _.",
        point: :idea(:shrink, :mine, :happiness),
      },
      needs: [:comfort(:laughter), :request(:courage), :sincerity],
      ending: "You tell the one about the two penguins. When NAME can speak again, you learn where to look, and how to breathe.",
    }
    :knowledge => Errand {
      story: "NAME is the one person who knows what holds the town on, and might tell, but hears so little of the world outside.",
      plea: Saying { frame: "A traveler! You do _.", point: :idea(:grow, :mine, :curiosity) },
      needs: [:comfort(:news), :request(:secrets), :sincerity],
      ending: "You report on two wars and a royal wedding. NAME whispers what holds the town on. You wish you hadn't asked.",
    }
    :health => Errand {
      story: "The inn is shut and you're hungry. NAME cooks the best dinners in town, but is too feeble lately to lift the pan.",
      plea: Saying { frame: "These ladders will _.", point: :idea(:end, :mine, :health) },
      needs: [:comfort(:strength), :request(:meals), :sincerity],
      ending: "You show NAME your grandmother's exercises, and lift the pan meanwhile. Dinner is limpet pie, and superb.",
    }
  }
}

fn invitation(topic: Topic) -> Errand {
  match topic {
    :time => Errand {
      story: "You've hired a balloon until dusk, and there's room for two. NAME has never had a day off, and mistrusts balloons.",
      plea: Saying { frame: "I'm not one to _.", point: :idea(:shrink, :mine, :time) },
      needs: [:invitation(:today), :safety],
      ending: "You drift about until dusk. NAME sees the top of the island for the first time, and thinks it looks unfinished.",
    }
    :friendship => Errand {
      story: "There's a dance tonight on the Swaying Deck. NAME has no friend to go with, and doesn't like the look of the deck.",
      plea: Saying { frame: "Who would want to _?", point: :idea(:share, :mine, :company) },
      needs: [:invitation(:friendship), :safety],
      ending: "The deck does most of the dancing. By midnight NAME is introducing you as somebody known since childhood.",
    }
    :money => Errand {
      story: "You've been hired to paint the outermost signpost, and it's a job for two. NAME is short of cash, but it's a long way out.",
      plea: Saying { frame: "I wish I knew how to _.", point: :idea(:grow, :mine, :money) },
      needs: [:invitation(:work), :safety],
      ending: "You hold NAME's ankles, and then NAME holds yours. The sign says MIND THE SKY, and pays ninepence each.",
    }
    :happiness => Errand {
      story: "The funniest puppet show in years is on, across a very thin footbridge. NAME hasn't so much as chuckled since autumn.",
      plea: Saying {
        frame: "I doubt that puppets could _.",
        point: :idea(:mend, :mine, :happiness),
      },
      needs: [:invitation(:laughter), :safety],
      ending: "The crocodile gets the sausages. NAME has to be helped back across the footbridge, still wheezing.",
    }
    :knowledge => Errand {
      story: "A crack has opened in the rock, and you're longing to know what's inside. NAME has read every book in town, but is timid.",
      plea: Saying {
        frame: "Is anything left that could _?",
        point: :idea(:grow, :mine, :knowledge),
      },
      needs: [:invitation(:curiosity), :safety],
      ending: "Inside is the bottom of somebody's well. A bucket arrives. NAME puts a list of questions in it.",
    }
    :health => Errand {
      story: "You have a hamper, and a place to eat it on the edge of the Overhang. NAME lives on weak tea, and hates edges.",
      plea: Saying {
        frame: "The doctor says that I must _.",
        point: :idea(:grow, :mine, :strength),
      },
      needs: [:invitation(:meals), :safety],
      ending: "NAME eats two pies and a pickled egg, with both legs dangling, and asks what you're doing for breakfast.",
    }
  }
}

// What a resident says once the errand is done.
pub fn thanks(topic: Topic) -> Saying {
  Saying { frame: "Thank you. May you always _.", point: :idea(:keep, :yours, topic.idea(:whole)) }
}
