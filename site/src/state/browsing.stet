// The stretch of the page whose words are listed.
import ../rules/offers { Offer }
import ../rules/way { Cut, Way }
import ./desk
import ./pointing

pub var cut = Cut.whole

pub live stretches = offers.stretches(desk.sheet)
pub live index = offers.stretch_near(@stretches, desk.place)
pub live stretch = @stretches.get(@index else -1)

pub live all = if @stretch is some(stretch) {
  offers.within(desk.sheet, stretch.span)
} else {
  List<Offer>()
}

pub live listed = @all.filter(offer => offer.cut == @cut)
pub live lit: Way? = @listed.first_where(offer => pointing.target == some(:word(offer.word)))?.way

pub fn show_cut(chosen: Cut) { @cut = chosen }

pub fn go_to(position: Int) {
  if @stretches.get(position) is some(stretch) { desk.move_to(stretch.span.start) }
}

pub fn keep(offer: Offer) {
  desk.keep(offer.way)
  pointing.point_at(none)
}
