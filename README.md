# answerkey

Exact reference answers for a spreadsheet's counting and discrete probability functions.
