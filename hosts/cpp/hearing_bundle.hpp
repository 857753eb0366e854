// The library as a C++17 class. It copies results into standard types, and turns a refusal into an
// exception. The comments in bundle.h say what each call does.
#pragma once

#include <cstdint>
#include <optional>
#include <stdexcept>
#include <string>
#include <string_view>
#include <tuple>
#include <utility>
#include <vector>

// Otherwise bundle.h hides its types, and GCC warns about every class that holds a Bundle.
#ifndef STET_HIDES_NOTHING
#define STET_HIDES_NOTHING
#endif
#include "bundle.h"

namespace hearing {

// Each kind of id has its own type, so that one can't be passed for another.
enum class BinderId : int64_t {};
enum class DocumentId : int64_t {};
enum class PageId : int64_t {};
enum class CitationId : int64_t {};
using ImageId = int64_t;
using Edition = int64_t;

enum class Side : uint8_t { before = bundle_Side_before, after = bundle_Side_after };

enum class Status : uint8_t {
  standing = bundle_Status_standing,
  replaced = bundle_Status_replaced,
  withdrawn = bundle_Status_withdrawn,
};

enum class Action : uint8_t {
  remove = bundle_Action_remove,
  insert = bundle_Action_insert,
  replace = bundle_Action_replace,
  move = bundle_Action_move,
};

// Print `text`, and sort with `<`. Sorting the text itself would put 10 before 9.
struct Label {
  std::string text;
  std::vector<int64_t> parts;
  int64_t section_order;
  bool operator==(const Label &other) const {
    return section_order == other.section_order && parts == other.parts;
  }
  bool operator<(const Label &other) const {
    return std::tie(section_order, parts) < std::tie(other.section_order, other.parts);
  }
};

// Such as "2" or "1A". Only documents in a section have one.
using Tab = Label;

struct Sheet {
  Label label;
  PageId page;
  DocumentId document;
  ImageId image;
  BinderId binder;
  std::optional<Tab> tab;
  bool operator==(const Sheet &other) const {
    return label == other.label && page == other.page && document == other.document &&
           image == other.image && binder == other.binder && tab == other.tab;
  }
};

struct Binder {
  BinderId id;
  std::string name;
  std::string section;  // Empty if it has none.
};

struct NewPage {
  ImageId image;
  std::optional<PageId> replaces = std::nullopt;
};

struct Span {
  Label first, last;
  int64_t page_count;
  Status status;
};

struct IndexEntry {
  DocumentId document;
  std::string title;
  std::optional<Tab> tab;
  BinderId binder;
  std::string binder_name;
  std::vector<Span> spans;
  std::string pages;
  bool is_provisional;
};

struct CitedPage {
  PageId page;
  std::optional<Label> label;
  std::optional<Tab> tab;
  Status status;
};

struct Citation {
  CitationId id;
  std::vector<CitedPage> pages;
  std::string text;
  bool is_provisional;
};

struct Step {
  Action action;
  std::optional<Sheet> after;
  std::vector<Sheet> take_out, put_in;
};

struct Renaming {
  BinderId binder;
  std::optional<Label> first;  // None if the binder is empty.
  std::string from, to;
};

struct Instructions {
  std::vector<Renaming> renamings;
  std::vector<Step> steps;
  bool replaces_index;
  // These cover the renamings and the index too, so sentences[i] needn't be about steps[i].
  std::vector<std::string> sentences;
};

// A call that throws this has changed nothing. `problem` is one of bundle.h's bundle_Problem_ codes.
struct Refused : std::runtime_error {
  bundle_Problem problem;
  Refused(bundle_Problem code, const std::string &why) : std::runtime_error(why), problem(code) {}
};

using Place = bundle_Place;

inline Place end_of(BinderId binder) { return {bundle_Place_end_of, {int64_t(binder)}}; }
inline Place before(DocumentId document) { return {bundle_Place_before, {int64_t(document)}}; }
inline Place after(DocumentId document) { return {bundle_Place_after, {int64_t(document)}}; }

namespace detail {

// Copies a result, and frees it even if the copy throws.
template <class Raw, class Copy> auto consume(Raw raw, void (*drop)(Raw *), Copy copy) {
  struct Owner {
    Raw *raw;
    void (*drop)(Raw *);
    ~Owner() { drop(raw); }
  } owner{&raw, drop};
  return copy(raw);
}

template <class List, class Copy> auto copy_each(const List &list, Copy copy) {
  std::vector<decltype(copy(list.data[0]))> items;
  items.reserve(list.size);
  for (size_t i = 0; i < list.size; i++) items.push_back(copy(list.data[i]));
  return items;
}

template <class List, class Copy> auto consume_each(List list, void (*drop)(List *), Copy copy) {
  return consume(list, drop, [&](const List &raw) { return copy_each(raw, copy); });
}

// Every result that can fail numbers its two cases in the same way.
template <class Result> Result checked(Result result) {
  if (result.kind == bundle_NothingOrProblem_ok) return result;
  bundle_Str why = bundle_Problem_explanation(result.failed);
  throw Refused(result.failed, std::string(why.data, why.size));
}

inline bundle_Bytes bytes(std::string_view text) {
  return {reinterpret_cast<const uint8_t *>(text.data()), text.size()};
}

inline bundle_IntSlice slice(const std::vector<int64_t> &ids) { return {ids.data(), ids.size()}; }

inline std::string text(const bundle_Text &raw) { return {raw.data, raw.data + raw.size}; }

template <class Print> Label label_printed_by(Print print, const bundle_Label &raw) {
  return {consume(print(&raw), bundle_drop_Text, text),
          {raw.parts.data, raw.parts.data + raw.parts.size},
          raw.section};
}

inline Label label(const bundle_Label &raw) { return label_printed_by(bundle_label_text, raw); }

inline std::optional<Tab> tab(const bundle_LabelOrNone &raw) {
  if (!raw.is_some) return std::nullopt;
  return label_printed_by(bundle_tab_text, raw.value);
}

inline Binder binder(const bundle_Binder &raw) {
  return {BinderId(raw.id), text(raw.name),
          consume(bundle_section_text(raw.section), bundle_drop_Text, text)};
}

inline Sheet sheet(const bundle_Sheet &raw) {
  return {label(raw.label), PageId(raw.page), DocumentId(raw.document), raw.image,
          BinderId(raw.binder), tab(raw.tab)};
}

inline Span span(const bundle_Span &raw) {
  return {label(raw.first), label(raw.last), raw.page_count, Status(raw.status)};
}

inline IndexEntry entry(const bundle_IndexEntry &raw) {
  return {DocumentId(raw.document), text(raw.title), tab(raw.tab), BinderId(raw.binder),
          text(raw.binder_name), copy_each(raw.spans, span), text(raw.pages), raw.is_provisional};
}

inline CitedPage cited_page(const bundle_CitedPage &raw) {
  CitedPage page{PageId(raw.page), std::nullopt, tab(raw.tab), Status(raw.status)};
  if (raw.label.is_some) page.label = label(raw.label.value);
  return page;
}

inline Citation citation(const bundle_Citation &raw) {
  return {CitationId(raw.id), copy_each(raw.pages, cited_page), text(raw.text), raw.is_provisional};
}

inline Step step(const bundle_Step &raw) {
  Step step{Action(raw.action), std::nullopt, copy_each(raw.take_out, sheet),
            copy_each(raw.put_in, sheet)};
  if (raw.after.is_some) step.after = sheet(raw.after.value);
  return step;
}

inline Renaming renaming(const bundle_Renaming &raw) {
  Renaming renaming{BinderId(raw.binder), std::nullopt, text(raw.from), text(raw.to)};
  if (raw.first.is_some) renaming.first = label(raw.first.value);
  return renaming;
}

inline std::vector<PageId> pages(bundle_IntListOrProblem result) {
  return consume_each(checked(result).ok, bundle_drop_IntList, [](int64_t id) { return PageId(id); });
}

inline Instructions instructions(bundle_InstructionsOrProblem result) {
  return consume(checked(result).ok, bundle_drop_Instructions, [](const bundle_Instructions &raw) {
    return Instructions{copy_each(raw.renamings, renaming), copy_each(raw.steps, step),
                        raw.replaces_index, copy_each(raw.sentences, text)};
  });
}

}  // namespace detail

// Several threads may call the const methods at once, but any other call needs it to itself.
class Bundle {
 public:
  Bundle() { bundle_Bundle_new(&raw_); }
  ~Bundle() { bundle_drop_Bundle(&raw_); }
  Bundle(Bundle &&other) noexcept : Bundle() { std::swap(raw_, other.raw_); }
  Bundle &operator=(Bundle &&other) noexcept {
    std::swap(raw_, other.raw_);
    return *this;
  }

  static Bundle load(std::string_view save) {
    return Bundle(detail::checked(bundle_Bundle_load(detail::bytes(save))).ok);
  }
  std::string save() const {
    return detail::consume(bundle_Bundle_save(&raw_), bundle_drop_U8List, [](const auto &raw) {
      return std::string(raw.data, raw.data + raw.size);
    });
  }

  BinderId add_binder(std::string_view name, std::optional<std::string_view> section = std::nullopt) {
    bundle_BytesOrNone letters{section.has_value(), detail::bytes(section.value_or(""))};
    auto result = bundle_Bundle_add_binder(&raw_, detail::bytes(name), letters);
    return BinderId(detail::checked(result).ok);
  }
  BinderId split_binder(PageId page, std::string_view name) {
    auto result = bundle_Bundle_split_binder(&raw_, int64_t(page), detail::bytes(name));
    return BinderId(detail::checked(result).ok);
  }
  void rename_binder(BinderId binder, std::string_view name) {
    detail::checked(bundle_Bundle_rename_binder(&raw_, int64_t(binder), detail::bytes(name)));
  }

  DocumentId add_document(std::string_view title, const std::vector<ImageId> &images, Place place) {
    auto result =
        bundle_Bundle_add_document(&raw_, detail::bytes(title), detail::slice(images), &place);
    return DocumentId(detail::checked(result).ok);
  }
  void retitle(DocumentId document, std::string_view title) {
    detail::checked(bundle_Bundle_retitle(&raw_, int64_t(document), detail::bytes(title)));
  }
  void move_document(DocumentId document, Place place) {
    detail::checked(bundle_Bundle_move_document(&raw_, int64_t(document), &place));
  }
  void withdraw_document(DocumentId document) {
    detail::checked(bundle_Bundle_withdraw_document(&raw_, int64_t(document)));
  }
  std::vector<PageId> replace_document(DocumentId document, const std::vector<NewPage> &version) {
    std::vector<bundle_NewPage> pages;
    for (const NewPage &page : version) {
      bundle_IntOrNone replaces{page.replaces.has_value(), int64_t(page.replaces.value_or(PageId()))};
      pages.push_back({page.image, replaces});
    }
    return detail::pages(
        bundle_Bundle_replace_document(&raw_, int64_t(document), {pages.data(), pages.size()}));
  }

  std::vector<PageId> insert_pages(const std::vector<ImageId> &images, Side side, PageId page) {
    return detail::pages(
        bundle_Bundle_insert_pages(&raw_, detail::slice(images), bundle_Side(side), int64_t(page)));
  }
  void withdraw_pages(const std::vector<PageId> &pages) {
    std::vector<int64_t> ids;
    for (PageId page : pages) ids.push_back(int64_t(page));
    detail::checked(bundle_Bundle_withdraw_pages(&raw_, detail::slice(ids)));
  }
  void replace_page(PageId page, ImageId image) {
    detail::checked(bundle_Bundle_replace_page(&raw_, int64_t(page), image));
  }

  CitationId cite(PageId first, PageId last) {
    return CitationId(detail::checked(bundle_Bundle_cite(&raw_, int64_t(first), int64_t(last))).ok);
  }
  CitationId cite_in(Edition edition, PageId first, PageId last) {
    auto result = bundle_Bundle_cite_in(&raw_, edition, int64_t(first), int64_t(last));
    return CitationId(detail::checked(result).ok);
  }
  void remove_citation(CitationId citation) {
    detail::checked(bundle_Bundle_remove_citation(&raw_, int64_t(citation)));
  }

  Edition circulate() { return bundle_Bundle_circulate(&raw_); }
  Edition edition() const { return bundle_Bundle_edition(&raw_); }
  bool has_uncirculated_changes() const { return bundle_Bundle_has_uncirculated_changes(&raw_); }
  std::string mark_of(Edition edition) const {
    return detail::consume(detail::checked(bundle_Bundle_mark_of(&raw_, edition)).ok,
                           bundle_drop_Text, detail::text);
  }
  Edition edition_marked(std::string_view mark) const {
    return detail::checked(bundle_Bundle_edition_marked(&raw_, detail::bytes(mark))).ok;
  }

  std::vector<Binder> list_binders() const {
    return detail::consume_each(bundle_Bundle_list_binders(&raw_), bundle_drop_BinderList,
                                detail::binder);
  }
  std::vector<PageId> pages_of(DocumentId document) const {
    return detail::pages(bundle_Bundle_pages_of(&raw_, int64_t(document)));
  }
  PageId page_labelled(std::string_view label) const {
    return PageId(detail::checked(bundle_Bundle_page_labelled(&raw_, detail::bytes(label))).ok);
  }
  DocumentId document_at_tab(std::string_view section, std::string_view tab) const {
    auto result = bundle_Bundle_document_at_tab(&raw_, detail::bytes(section), detail::bytes(tab));
    return DocumentId(detail::checked(result).ok);
  }
  std::vector<Sheet> sheets() const {
    return detail::consume_each(bundle_Bundle_sheets(&raw_), bundle_drop_SheetList, detail::sheet);
  }
  std::vector<Sheet> sheets_in(Edition edition) const {
    return detail::consume_each(detail::checked(bundle_Bundle_sheets_in(&raw_, edition)).ok,
                                bundle_drop_SheetList, detail::sheet);
  }
  std::vector<IndexEntry> index() const {
    return detail::consume_each(bundle_Bundle_index(&raw_), bundle_drop_IndexEntryList,
                                detail::entry);
  }
  std::vector<IndexEntry> index_in(Edition edition) const {
    return detail::consume_each(detail::checked(bundle_Bundle_index_in(&raw_, edition)).ok,
                                bundle_drop_IndexEntryList, detail::entry);
  }
  std::vector<Citation> current_citations() const {
    return detail::consume_each(bundle_Bundle_current_citations(&raw_), bundle_drop_CitationList,
                                detail::citation);
  }
  Instructions instructions_from(Edition held) const {
    return detail::instructions(bundle_Bundle_instructions_from(&raw_, held));
  }
  Instructions instructions_between(Edition held, Edition wanted) const {
    return detail::instructions(bundle_Bundle_instructions_between(&raw_, held, wanted));
  }

 private:
  explicit Bundle(bundle_Bundle raw) : raw_(raw) {}
  bundle_Bundle raw_;
};

}  // namespace hearing
