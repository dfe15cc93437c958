// Small pieces that the panels share.
import icons { Icon }
import ../rules/book { Book }
import ../rules/cell { place_of }
import ../rules/clash { Clash, Promise }
import ../rules/ids { CountyId }
import ../rules/own_counties { OwnCounties }
import ../rules/terms { Offer }
import ../state/panel
import ../wording { counties_text, overlap_text, terms_text }

pub view PanelHeader(kicker: Str, title: Str, children: view()) {
  <header class="panel-header">
    <hgroup><p>{kicker}</p><h2>{title}</h2></hgroup>
    children()
    <button class="ghost icon" aria-label="Close panel" on.click={panel.open(:overview)}>
      <Icon name={icons.x}/>
    </button>
  </header>
}

// The name of a deal's paper, which opens that deal's cell.
pub view PaperLink(book: Book, promise: Promise) {
  <button type="button" class="link" on.click={panel.open(:cell(place_of(promise)))}>
    {book.papers[promise.paper].name}
  </button>
}

pub view FeatureAtPaper(book: Book, promise: Promise) {
  <span>
    <strong>{book.features[promise.right.feature].name}</strong> " at "
    <PaperLink book={book} promise={promise}/>
  </span>
}

// Nothing is said of a deal that follows its paper.
pub view OnlyIn(book: Book, counties: OwnCounties?) {
  own = counties else return

  <small class="only-in">"Only in {counties_text(book, own)}"</small>
}

// The counties in which an offer could be sold now, of the `served` that its paper has.
pub view ClearCounties(
  book: Book,
  clear: [CountyId],
  served: Size,
  offer: Offer,
  children: view(),
) {
  <div id="clear-counties" class="clear-counties shade-available">
    <strong>"Clear in {clear.size} of {served.with_noun("county", "counties")}"</strong>
    <span>"{terms_text(offer.terms())}, is clear in {counties_text(book, clear)}."</span>
    children()
  </div>
}

// A link opens a cell behind any dialog, so a clash that's listed in one has none.
pub view ClashItem(book: Book, clash: Clash, has_links: Bool = true) {
  <li class="note clash">
    <strong>{book.features[clash.older.right.feature].name}</strong>
    <span>
      if has_links {
        <PaperLink book={book} promise={clash.older}/>
        " and "
        <PaperLink book={book} promise={clash.newer}/>
      } else {
        "{book.papers[clash.older.paper].name} and {book.papers[clash.newer.paper].name}"
      }
    </span>
    <small>{overlap_text(book, clash.contested())}</small>
  </li>
}
