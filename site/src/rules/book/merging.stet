// Merging one county into another.
part of book

// Whether `book` is `before` with one county merged into another, and nothing else changed.
pub spec fn is_merged(book: Book, before: Book, gone: CountyId, into: CountyId) -> Bool {
  identical(book, Book {
    ..before,
    counties: book.counties,
    papers: book.papers,
    deals: book.deals,
  })
    and (every id: CountyId {
      book.counties.get(id) == if id == gone { none } else { before.counties.get(id) }
    })
    and (every id: PaperId { book.papers.has(id) == before.papers.has(id) })
    and (every id, was in before.papers { is_merged_paper(book.papers[id], was, gone, into) })
    and (every id: DealId { book.deals.has(id) == before.deals.has(id) })
    and every id, was in before.deals { is_merged_deal(book.deals[id], was, gone, into) }
}

// If it had either county, it has the one that remains, once.
spec fn is_merged_list(now: [CountyId], was: [CountyId], gone: CountyId, into: CountyId) -> Bool {
  now.count(county => county == into) <= 1 and every county: CountyId {
    now.has(county) == (county != gone and (was.has(county) or (county == into and was.has(gone))))
  }
}

spec fn is_merged_paper(paper: Paper, was: Paper, gone: CountyId, into: CountyId) -> Bool {
  paper.name == was.name and is_merged_list(paper.counties, was.counties, gone, into)
}

spec fn is_merged_deal(deal: Deal, was: Deal, gone: CountyId, into: CountyId) -> Bool {
  own = was.counties else return deal == was
  deal == Deal { ..was, counties: deal.counties }
    and deal.counties is some(now)
    and is_merged_list(now, own, gone, into)
}

fn merged_list(counties: [CountyId], gone: CountyId, into: CountyId) -> List<CountyId> {
  require gone != into
  claim is_merged_list(result, counties, gone, into)

  once_each(counties.map(county => if county == gone { into } else { county }))
}

fn Paper.merged(self, gone: CountyId, into: CountyId) -> Paper {
  require gone != into
  claim is_merged_paper(result, self, gone, into)

  Paper { name: @name, counties: merged_list(@counties, gone, into) }
}

fn Deal.merged(self, gone: CountyId, into: CountyId) -> Deal {
  require gone != into
  claim is_merged_deal(result, self, gone, into)

  own = @counties else return self
  Deal { ..self, counties: merged_list(own, gone, into) }
}

pub fn Book.merge_county(edit self, gone: CountyId, into: CountyId) {
  require gone != into and @counties.has(into)
  claim is_merged(self, old self, gone, into)

  for _, edit paper in @papers { paper = paper.merged(gone, into) }
  for _, edit deal in @deals { deal = deal.merged(gone, into) }
  @counties.retain((id, _) => id != gone)
}
