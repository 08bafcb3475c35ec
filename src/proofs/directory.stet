// Why sorting the entries forgets their order.
part of directory

proof fn sorting_forgets_order(first: [Address], second: [Address]) {
  require is_permutation(first, second)
  claim first.sorted() == second.sorted()
}

proof fn sorted_directories_agree(first: [Entry], second: [Entry]) {
  require is_permutation(first, second)
  claim identical(
    some(Directory.of_unsorted(first)) catch _ { none },
    some(Directory.of_unsorted(second)) catch _ { none },
  )
}
