# Ann adds on her phone and checks out on her laptop while the regions are apart.
regions east west
open phone as ann in east
phone: add 3 milk
sync
open laptop as ann in west

cut east west
phone: add 12 eggs
phone: remove 1 milk
laptop: remove 1 milk   # the same unit
laptop: checkout
show
