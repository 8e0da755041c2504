// What a command or a turn has to make known. The rules only collect it, and the State delivers it.
import ./canoes { Model }
import ./fleet { Sale }

// A notice with no reader is for everyone.
pub data Notice { reader: Text?, text: Text }

pub data Trade { sale: Sale, baskets: Int }

// The cost is negative if the trader got cowries back.
pub data Refit { trader: Text, model: Model, cost: Int }

// The trades, the missed connections and the refits are for the day's report.
pub data News {
  notices: List<Notice> = [],
  trades: List<Trade> = [],
  misses: List<Text> = [],
  refits: List<Refit> = [],
}

pub fn News.tell(edit self, reader: Str, take text: Text) { @notices.push(Notice { reader, text }) }

pub fn News.announce(edit self, take text: Text) { @notices.push(Notice { reader: none, text }) }

pub fn News.add_trade(edit self, sale: Sale, baskets: Int, chain: [Text]) {
  goods = sale.good.counted(baskets)
  helpers = chain[1..chain.size - 1]
  route = if helpers.is_empty() { "" } else { ", by way of {helpers.join(", ")}" }
  payment = (baskets * sale.price).with_noun("cowrie", "cowries")
  @tell(sale.seller, "You sell {goods} to {sale.buyer} for {payment}{route}.")
  @tell(sale.buyer, "You buy {goods} from {sale.seller} for {payment}{route}.")
  @trades.push(Trade { sale, baskets })
}

pub fn News.add_miss(edit self, parties: [Text], take text: Text) {
  for party in parties { @tell(party, text) }
  @misses.push(text)
}

pub fn News.add_refit(edit self, take refit: Refit) {
  @announce("{refit.trader} launches a {refit.model.name}.")
  @refits.push(refit)
}

pub fn Notice.is_for(self, name: Str) -> Bool { @reader is none or @reader == name }
