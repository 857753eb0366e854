// What the C++ tests share.
#pragma once

#include <algorithm>
#include <cstdio>
#include <cstdlib>

#include "hearing_bundle.hpp"

#define EXPECT(condition)                                                      \
  do {                                                                         \
    if (!(condition)) {                                                        \
      std::fprintf(stderr, "%s:%d: failed: %s\n", __FILE__, __LINE__, #condition); \
      std::exit(1);                                                            \
    }                                                                          \
  } while (false)

inline std::vector<hearing::ImageId> new_images(int count) {
  static hearing::ImageId last = 0;
  std::vector<hearing::ImageId> images(count);
  for (hearing::ImageId &image : images) image = ++last;
  return images;
}

// Follows the steps as a clerk would, looking for each sheet from where the last step ended.
inline std::vector<hearing::Sheet> follow(const std::vector<hearing::Sheet> &held,
                                          const std::vector<hearing::Step> &steps) {
  std::vector<hearing::Sheet> set;
  auto next = held.begin();
  for (const hearing::Step &step : steps) {
    EXPECT(step.after || set.empty());
    while (step.after && (set.empty() || !(set.back() == *step.after))) {
      EXPECT(next != held.end());
      set.push_back(*next++);
    }
    for (const hearing::Sheet &sheet : step.take_out) EXPECT(next != held.end() && *next++ == sheet);
    set.insert(set.end(), step.put_in.begin(), step.put_in.end());
  }
  set.insert(set.end(), next, held.end());
  return set;
}

inline bool is_in_label_order(const std::vector<hearing::Sheet> &set) {
  auto is_out_of_order = [](const auto &a, const auto &b) { return !(a.label < b.label); };
  return std::adjacent_find(set.begin(), set.end(), is_out_of_order) == set.end();
}
