{"exercises":[{"id":0,"title":"Market receipt (example)","expected":"Bread x 4: 1.40\nOlives x 1: 2.75\nZa'atar x 3: 3.30\nTotal: 7.45 JOD\n","allowed":{"bits":1},"students":[{"name":"Amal","output":"Bread x 4: 1.40\nOlives x 1: 2.75\nZa'atar x 3: 3.30\nTotal: ‏٧٫٤٥ JOD\n"},{"name":"Bashir","output":"Bread x 4: 1.40\nOlives x 1: 2.75\nZa'atar x 3: 3.30\nTotal: 7.45 JOD\n"},{"name":"Dalia","output":"Bread x 4: 1.40 \nOlives x 1: 2.75\nZa'atar x 3: 3.30\nTotal: 7.45 JOD\n"},{"name":"Hamza","output":"Bread x 4: 1.4\nOlives x 1: 2.75\nZa'atar x 3: 3.3000000000000003\nTotal: 7.45 JOD\n"},{"name":"Idris","output":"Olives x 1: 2.75\nBread x 4: 1.40\nZa'atar x 3: 3.30\n\nTotal: 7.45 JOD\n"},{"name":"Maryam","output":"Bread x ٤: ١٫٤٠\nOlives x ١: ٢٫٧٥\nZa'atar x ٣: ٣٫٣٠\nTotal: ٧٫٤٥ JOD\n"},{"name":"Nour","output":"bread x 4: 1.40\nOlives x 1: 2.75\nZa'atar x 3: 3.30\nTotal: 7.54 JOD\n"},{"name":"Yusuf","output":"Bread x 4: 1.40\nOlives x 1: 2.75\nZa'atar x 3: 3.30\nZa'atar x 3: 3.30\nTotal: 7.45 JOD\n"}]}],"last_opened":0,"next_id":1}