# Two regions that can't reach each other both sell the same units.
regions east west
open phone as ann in east
phone: add 3 milk
sync
open laptop as ann in west
open tablet as ann in west

cut east west
phone: add 1 bread
phone: checkout
laptop: remove 1 milk
laptop: checkout
tablet: checkout        # west knows that these are gone, and refuses
